.chip {
  display: inline-flex;
  align-items: center;
  gap: 0.4em;
  vertical-align: middle;
  color: var(--tint);
  font-weight: 600;
  white-space: nowrap;
}
.chip::before {
  content: attr(data-letter) / "";
  display: grid;
  flex: none;
  place-items: center;
  width: 1.3rem;
  height: 1.3rem;
  border-radius: 50%;
  background: var(--tint);
  color: var(--on-tint);
  font-size: 0.72rem;
  line-height: 1;
}
.gap { color: var(--muted-foreground); font-weight: 400 }
.gap::before {
  content: "";
  box-sizing: border-box;
  border: 1.5px dashed var(--muted-foreground);
  background: none;
}
