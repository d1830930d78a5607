.notice { margin: 0; padding-block: 0.5rem; border-style: dashed }
