.size-dialog { width: min(22rem, 100vw - 1rem) }
form { display: grid; gap: 0.3rem }
label { margin: 0.6rem 0 0 }
footer { margin-top: 0.8rem }
