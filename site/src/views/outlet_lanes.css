.name { display: flex; align-items: baseline; gap: 0.5rem }

.use {
  position: absolute; inset-block: 0.25rem; align-content: safe center; overflow: hidden; text-overflow: ellipsis; padding: 0 0.1rem;
  border: 1px solid white; border-radius: 7px; background: var(--crew); color: white;
  font-size: 0.76rem; font-weight: 700; line-height: 1.1; text-align: center;
}
.dead { background: #fbe3e1; color: var(--alarm) }
