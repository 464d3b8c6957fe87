ul { margin: 0; padding: 0; list-style: none; outline: none }
li {
  display: flex;
  align-items: center;
  gap: 0.5rem;
  margin: 0;
  padding-block: 0.75rem;
  border-bottom: 1px solid var(--border);
}
li div { display: grid; flex: 1; overflow-wrap: anywhere }
li a {
  display: block;
  align-content: center;
  max-width: 55%;
  overflow: hidden;
  text-overflow: ellipsis;
  white-space: nowrap;
}
li small { color: var(--muted-foreground) }
form { display: flex; flex-direction: row; align-items: center; gap: 0.5rem }
form input { flex: 1; min-width: 0 }
