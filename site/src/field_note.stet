// The small print beside a field: a hint, or else the reason why what was typed is refused.

pub view FieldNote(id: HtmlName, is_refused: Bool, reason: Str, children: view()) {
  if is_refused {
    <small id={id} class="danger" role="alert">{reason}</small>
  } else {
    <small id={id} class="muted">children()</small>
  }
}
