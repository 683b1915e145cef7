.strip { position: relative; min-width: min(16rem, 24vw); height: 1rem; border-radius: 3px; background: var(--walked) }

/* The least width keeps even the shortest gap in sight. */
.gap {
  position: absolute;
  inset-block: 0;
  min-width: 3px;
  border: 1.5px solid var(--missing);
  border-radius: 2px;
  background: var(--missing-fill);
}

.marked { position: absolute; inset-block: 0; min-width: 3px; border: 1.5px solid var(--proposed-edge); border-radius: 2px; background: var(--proposed); pointer-events: none }
