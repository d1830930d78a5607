dialog.form { width: min(44rem, 100vw - 1rem); max-width: none; border: 2px solid var(--ink); border-top: 0.6rem solid var(--hi-vis) }
dialog.short { width: min(28rem, 100vw - 1rem) }
form { max-width: none }
h2 { font-size: 1.4rem }
.problem { margin: 0; padding: 0.6rem 0.8rem; border-left: 5px solid var(--alarm); border-radius: 6px; background: #fbe3e1; color: var(--ink); font-weight: 600; overflow-wrap: anywhere }

@media (max-width: 700px) {
  dialog.form { padding-inline: 0.6rem }
}
