.testimony { display: flex; flex-wrap: wrap; gap: 0.25rem 1.25rem; margin: 0 }
div { display: flex; align-items: center; gap: 0.45rem; min-width: 0 }
dt { font-size: inherit; color: var(--muted-foreground); overflow-wrap: anywhere }
dd { margin: 0; font-weight: 600 }
