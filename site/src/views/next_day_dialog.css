h3 { font-size: 1rem }
.credits { display: flex; flex-wrap: wrap; gap: 0.5rem; margin: -0.5rem 0 0; padding: 0; list-style: none }
.credits li { display: grid; margin: 0; padding: 0.4rem 0.8rem; border-radius: 10px; background: var(--crew); color: white; line-height: 1.25 }
.credits b { font-size: 1.3rem }
