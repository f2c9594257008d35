.swatch {
  --size: calc(var(--mm) * var(--per-mm, 3px));
  --near: color-mix(in srgb, var(--glass), white 30%);
  --far: color-mix(in srgb, var(--glass), white 15%);
  display: inline-block;
  flex: none;
  width: var(--size);
  height: var(--size);
  border-radius: 50%;
  vertical-align: middle;
  background:
    radial-gradient(circle at 33% 28%, #fff 0 6%, #fff5 13%, transparent 30%),
    radial-gradient(circle at 66% 74%, var(--far), transparent 36%),
    radial-gradient(circle at 40% 36%, var(--near), var(--glass) 45%, color-mix(in srgb, var(--glass), black 45%) 90%);
  box-shadow: 0 1px 2px #0005;
  print-color-adjust: exact;
}

.clear { --near: color-mix(in srgb, var(--glass), black 12%); --far: color-mix(in srgb, var(--glass), white 60%) }
.pearly { --near: color-mix(in srgb, var(--glass), white 70%); --far: color-mix(in srgb, var(--glass), white 40%) }
.metallic { --near: color-mix(in srgb, var(--glass), white 75%) }

.thread {
  display: flex;
  align-items: center;
  min-width: 0;
  height: calc(12 * var(--per-mm, 3px) + 4px);
  padding-inline-start: 6px;
  overflow: hidden;
  background: linear-gradient(#a99d86, #a99d86) center / 100% 1px no-repeat;
}

.named { --per-mm: 2.2px; display: flex; align-items: center; gap: 0.4rem; white-space: nowrap }
.well { display: grid; place-items: center; width: calc(12 * var(--per-mm)) }
