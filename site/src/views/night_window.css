.light-lit { --glass: #f6cd74; --frame: #b9841c; --lettering: #3d2900 }
.light-half_lit { --glass: #fffaf0; --lower-pane: #f9dfa4; --frame: #b9841c; --lettering: #3d2900 }
.light-shuttered { --glass: light-dark(#cde6dc, #1c463d); --frame: #4b8c78; --lettering: light-dark(#134536, #c9eadd) }
.light-unlit { --glass: light-dark(#eef0f3, #262a30); --frame: light-dark(#a3abb7, #59616d); --lettering: light-dark(#4c5563, #b3bbc7) }
.light-missing { --glass: var(--destructive-soft); --frame: var(--destructive); --lettering: var(--destructive) }

.glass { fill: var(--glass); stroke: var(--frame); stroke-width: 1.2; vector-effect: non-scaling-stroke }
.lower-pane { fill: var(--lower-pane, none) }

.window {
  position: relative;
  isolation: isolate;
  display: grid;
  place-content: end center;
  gap: 0;
  width: 3.875rem;
  height: 4.25rem;
  margin-inline: auto;
  padding: 0 0 0.3rem;
  background: none;
  color: var(--lettering);
  font-size: 0.7rem;
  line-height: 1.25;
  text-align: center;
  white-space: nowrap;
  cursor: pointer;
}

.window .arch { position: absolute; inset: 0; z-index: -1; width: 100%; height: 100%; overflow: visible }
.window strong { font-size: 0.85rem }
.count { margin-bottom: 0.25rem }

.window:hover .glass { stroke-width: 2.5 }
.window[aria-pressed=true] .glass { stroke: var(--primary-text); stroke-width: 4; paint-order: stroke }
.window[aria-pressed=true] .arch { filter: drop-shadow(0 0 4px #14666b88) }

.birthday {
  position: absolute;
  top: 0;
  right: -0.1rem;
  display: grid;
  place-content: center;
  width: 1.4rem;
  height: 1.4rem;
  border-radius: 50%;
  background: #a63d25;
  color: #fff;
  font-size: 0.8rem;
}

.legend {
  display: flex;
  flex-wrap: wrap;
  gap: 0.3rem 1.2rem;
  margin: 0;
  padding: 0.7rem 0 0.4rem;
  border-top: 1px solid var(--border);
  color: var(--muted-foreground);
  font-size: 0.8rem;
}

.legend li { display: flex; align-items: center; gap: 0.4rem; margin: 0 }
.legend .arch { width: 0.9rem; height: 1rem; overflow: visible }
