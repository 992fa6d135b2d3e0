.timeline {
  --lane: 2rem;
  display: grid;
  grid-template-columns: fit-content(6rem) 1fr;
  gap: 0.5rem 0.75rem;
  padding: 2.25rem 2rem 0.75rem 1.25rem;
  font-size: 0.8125rem;
}

.names > div { display: grid; align-content: center; height: var(--lane); line-height: 1.15 }
.names :is(span, s) { overflow: hidden; text-overflow: ellipsis; white-space: nowrap }
.names span { font-weight: 600 }
.names s { color: var(--muted-foreground) }

.legend { grid-column: 2; color: var(--muted-foreground); font-size: 0.75rem }
.lanes, .lane { position: relative }
.lane { height: var(--lane) }
.hour { position: absolute; inset-block: 0; border-left: 1px solid var(--border) }

.hour span {
  position: absolute;
  bottom: 100%;
  translate: -50% -0.25rem;
  color: var(--muted-foreground);
  font-size: 0.6875rem;
}

.lane-1 { --tint: var(--tint-1); --ink: var(--ink-1) }
.lane-2 { --tint: var(--tint-2); --ink: var(--ink-2) }
.lane-3 { --tint: var(--tint-3); --ink: var(--ink-3) }
.lane-4 { --tint: var(--tint-4); --ink: var(--ink-4) }
.lane-5 { --tint: var(--tint-5); --ink: var(--ink-5) }
.lane-6 { --tint: var(--tint-6); --ink: var(--ink-6) }

.trip, .play { position: absolute; inset-block: 0.25rem; border-radius: 0.375rem }
.trip { border: 1px solid var(--ink); background: color-mix(in srgb, var(--tint) 70%, transparent) }

.play {
  overflow: hidden;
  padding-inline: 0.375rem;
  color: var(--card);
  background: var(--ink);
  line-height: 1.5rem;
  text-overflow: ellipsis;
  white-space: nowrap;
}

.needs-no-driver .trip { border-style: dashed; background: none }
.needs-no-driver .play { color: var(--ink); background: var(--tint); border: 1px dashed var(--ink) }
.skipped .trip { display: none }
.skipped .play { background: none; text-decoration: line-through }

.shortage {
  position: absolute;
  inset-block: -0.25rem;
  border: 2px solid var(--destructive);
  border-radius: 0.375rem;
  background: color-mix(in srgb, var(--destructive) 14%, transparent);
}
