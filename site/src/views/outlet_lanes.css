.name { display: flex; align-items: baseline; gap: 0.5rem }

.use {
  position: absolute; top: 0.25rem; overflow: hidden;
  border: 1px solid white; border-radius: 7px; background: var(--crew); color: white;
  font-size: 0.8rem; font-weight: 700; line-height: 2.15rem; text-align: center; text-overflow: ellipsis; white-space: nowrap;
}
.dead { background: #fbe3e1; color: var(--alarm) }
