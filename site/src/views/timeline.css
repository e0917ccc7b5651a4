.timeline {
  --name-width: clamp(4.7rem, 11%, 8rem);
  --length-width: 3.6rem;
  position: relative;
  display: grid;
  grid-template-columns: var(--name-width) minmax(0, 1fr) var(--length-width);
  align-items: center;
  row-gap: 0.35rem;
  margin: 0;
  padding-block: 1.5rem 0.3rem;
  font-size: 0.82rem;
}

.timeline:has(.overrun) { padding-bottom: 1.6rem; }

.condition { padding-inline-end: 0.5rem; overflow: hidden; font-weight: 600; text-overflow: ellipsis; white-space: nowrap; }
.length { font-variant-numeric: tabular-nums; text-align: end; white-space: nowrap; }

.track { display: flex; height: 2rem; border-radius: 5px; background: var(--muted); }

.block {
  container-type: inline-size;
  flex: none;
  border-radius: 5px;
  background: color-mix(in oklab, var(--tint) 45%, var(--paper));
  box-shadow: inset 0 0 0 1px var(--paper);
  transition: width 0.25s;
}

.block span {
  display: block;
  padding-inline: 0.4rem 0.2rem;
  overflow: hidden;
  font-size: 0.75rem;
  line-height: 2rem;
  text-overflow: ellipsis;
  white-space: nowrap;
}

@container (width < 2.5rem) { .block span { opacity: 0; padding: 0; } }

/* The marks lie over the tracks, and share their scale. */
.marks { position: absolute; inset: 0 var(--length-width) 0 var(--name-width); pointer-events: none; }
.mark { position: absolute; right: 0; font-size: 0.75rem; font-weight: 650; white-space: nowrap; }
.mark span { position: absolute; padding-inline: 0.4rem; }

.limit { top: 0; bottom: 0; border-right: 2px solid var(--good); color: var(--good); }
.limit span { right: 0; }
.timeline:has(.overrun) .limit { bottom: 1.4rem; }

.overrun {
  top: 1.3rem;
  bottom: 0;
  border-left: 2px solid var(--bad);
  background: repeating-linear-gradient(135deg, color-mix(in oklab, var(--bad) 28%, transparent) 0 2px, transparent 2px 7px)
    0 0 / 100% calc(100% - 1.4rem) no-repeat;
  color: var(--bad);
  transition: left 0.25s;
}

.overrun span { right: 100%; bottom: 0; }
.overrun.early span { right: auto; left: 0; }
