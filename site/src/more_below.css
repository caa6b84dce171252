.frame { position: relative }

.more {
  position: absolute;
  left: 50%;
  bottom: 0;
  z-index: 1;
  display: flex;
  align-items: center;
  gap: 0.2rem;
  padding: 0 0.6rem 0 0.4rem;
  translate: -50% 65%;
  font-size: 0.75rem;
  font-weight: 600;
  color: var(--primary-text);
  background: var(--card);
  border: 1px solid var(--ring);
  border-radius: 1rem;
  pointer-events: none;
}

@media print { .more { display: none } }
