.roll { width: clamp(9rem, 24vw, 20rem) }
