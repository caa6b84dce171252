label { flex: 1; min-width: 0; padding-inline: 0.75rem }
