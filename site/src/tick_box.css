.tick { flex: none; width: 8.5rem; padding-inline: 0.75rem; white-space: nowrap }
