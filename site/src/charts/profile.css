.profile { container-type: inline-size; padding-top: 2.9rem }
.day { --profile-height: 5rem }
.plot { position: relative; height: var(--profile-height, 9rem) }
svg { display: block; width: 100%; height: 100%; overflow: visible }

.ground { fill: var(--walked) }
.ground.missing { fill: var(--missing-fill) }
.skyline { fill: none; stroke: var(--walked-edge); stroke-width: 2; stroke-linejoin: round; vector-effect: non-scaling-stroke }
.skyline.missing { stroke: var(--missing) }

/* Each name stands on a short pole. It's at the top of the profile, clear of any higher ground. */
.landmark {
  position: absolute;
  top: -2.9rem;
  display: flex;
  flex-direction: column;
  align-items: center;
  translate: -50% 0;
  font-size: 0.75rem;
  line-height: 1.25;
  white-space: nowrap;
}
.landmark b { max-width: 12cqw; overflow: hidden; text-overflow: ellipsis; font-weight: 600 }
.landmark small { font-size: inherit; color: var(--muted-foreground) }
.landmark::after { content: ""; flex: 1; margin-top: 2px; border-left: 1px dotted var(--muted-foreground) }
.landmark.first { align-items: start; translate: 0 }
.landmark.last { align-items: end; translate: -100% 0 }

@container (width < 48rem) {
  .landmark.needs-wide { display: none }
  .landmark b { max-width: 19.5cqw }
}

@container (width < 28rem) {
  .landmark.needs-medium { display: none }
  .landmark b { max-width: 33cqw }
}
