.name { font-weight: 600; white-space: nowrap }
.name::before {
  content: "";
  display: inline-block;
  width: 0.6em;
  height: 0.6em;
  margin-right: 0.4em;
  border-radius: 50%;
  background: var(--coil);
}

/* Two lines fit in the header's row, so that all of a coil's ratings fit across a laptop. */
.rating { display: block; padding-block: 0.15rem; white-space: normal; line-height: 1.15 }

small { margin-left: 0.35em; font-weight: 400; color: var(--muted-foreground) }

.value { display: flex; align-items: center; justify-content: end; gap: 0.35rem; height: 2rem; padding: 0 0.75rem; font-weight: 600 }
.implied { font-weight: 400; font-style: italic; color: var(--muted-foreground) }
.value > .figure { margin-left: auto }
.metered, .mutual { font-weight: 400 }
.over { background: var(--destructive-soft) }
.over:not(.implied) { font-weight: 600; color: var(--destructive) }
.mark { display: inline-flex; color: var(--destructive) }

.meter { position: absolute; right: 0; bottom: 0; height: 3px; background: var(--ring); opacity: 0.5 }
.over .meter { background: var(--destructive) }
