.entry-row b { flex: 0 0 6rem; padding-bottom: 0.3rem }
