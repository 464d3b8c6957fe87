.bar { display: flex; align-items: center; gap: 0.75rem }
.bar h1 { flex: 1; min-width: 0; overflow: hidden; font-size: clamp(1.1rem, 3vw, 1.5rem); text-overflow: ellipsis; white-space: nowrap }
