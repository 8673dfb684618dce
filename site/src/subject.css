.motion {
  margin: 0;
  padding: 0.55rem 1rem;
  background: var(--panel);
  color: var(--muted-foreground);
  font-size: 0.87rem;
}

.motion strong { color: var(--foreground) }
.motion .frozen { color: var(--sharp) }

.fields {
  display: grid;
  grid-template-columns: repeat(auto-fit, minmax(14rem, 1fr));
  align-items: center;
  gap: 0.5rem 1.5rem;
}

.slider { display: grid; grid-template-columns: 1fr auto; gap: 0.15rem; font-size: 0.9rem }
.slider input { grid-column: 1 / -1; width: 100%; margin: 0; accent-color: #d5d8de }
select { width: 100% }
