.evidence {
  --kept: light-dark(#d3e7df, #24403a);
  --sales: light-dark(#17594a, #86d3bd);
  --cut: light-dark(#d9483b, #f0847a);
  --added: light-dark(#f6c453, #8a6a17);
  padding: 0.25rem 1rem 0.5rem;
  border: 1px solid var(--border);
  border-radius: 0.75rem;
  background: var(--card);
}

header {
  display: flex;
  flex-wrap: wrap;
  gap: 0.5rem 1rem;
  align-items: center;
  justify-content: space-between;
}

.legend {
  display: flex;
  flex-wrap: wrap;
  gap: 0.2rem 0.9rem;
  margin: 0;
  padding: 0;
  list-style: none;
  font-size: 0.75rem;
  color: var(--muted-foreground);
}

.legend li { display: flex; gap: 0.35rem; align-items: center; margin: 0 }
.legend i { width: 0.75rem; height: 0.75rem; box-sizing: border-box }
.legend .sales { width: 3px }

.kept { background: var(--kept) }
.added { background: var(--added) }
.sales { background: var(--sales); border-radius: 4px }
.pin { border: 2px solid var(--foreground); border-radius: 50%; background: var(--card) }

.removed {
  background: repeating-linear-gradient(var(--cut) 0 1px, transparent 1px 4px),
    color-mix(in srgb, var(--cut) 12%, transparent);
}

.plot {
  position: relative;
  display: flex;
  height: 13rem;
  margin: 0.9rem 0 1.5rem;
  padding-left: 3.4rem;
  font-size: 0.72rem;
  color: var(--muted-foreground);
}

.tick { position: absolute; inset-inline: 0; line-height: 0 }

.tick::after {
  content: "";
  position: absolute;
  inset: 0 0 auto 3.4rem;
  border-top: 1px solid var(--border);
}

.day { position: relative; flex: 1; min-width: 0 }
.day:hover, .day.subject { background: color-mix(in srgb, var(--foreground) 10%, transparent) }
.day i { position: absolute; inset-inline: 0 min(1px, 12%) }
.day .unsold { top: 25%; display: flex; justify-content: center; font-style: normal; color: var(--sales) }
.day .sales { width: clamp(1px, 36%, 7px); min-height: 2px; margin-inline: auto }
.day .pin { z-index: 2; left: 50%; width: 10px; height: 10px; translate: -50% -50% }
.day.subject .pin { width: 14px; height: 14px; border-color: var(--card); background: var(--foreground) }

.day.today::after {
  content: "Today";
  position: absolute;
  z-index: 1;
  inset: -0.2rem auto 0 0;
  padding-left: 0.25rem;
  border-left: 1px dashed var(--foreground);
  line-height: 1;
  color: var(--foreground);
  pointer-events: none;
}

.date {
  position: absolute;
  top: 100%;
  padding: 0.3rem 0 0 0.2rem;
  border-left: 1px solid var(--input);
  line-height: 1;
  white-space: nowrap;
}

.no-sales { text-align: center }

details { margin: 0; padding: 0; border: 0; font-size: 0.8rem }
summary { color: var(--muted-foreground); font-weight: normal }
.figures { columns: 26rem; margin: 0.5rem 0; padding: 0; list-style: none }
.figures li { margin: 0 }

@media (max-width: 36rem) {
  .evidence { padding-inline: 0.6rem; overflow: hidden }
  .plot { font-size: 0.62rem; padding-left: 2.7rem }
  .tick::after { left: 2.7rem }
}
