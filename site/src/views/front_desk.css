@media (min-width: 60rem) {
  .skyline { min-height: 5rem; background: url(/skyline.svg) right 9rem bottom / auto 5rem no-repeat }
}

.panel.sample { display: flex; flex-wrap: wrap; gap: 0.5rem; align-items: center; border-color: #f0bd5580; background: #f0bd5526 }
.sample p { flex: 1 1 20rem; max-width: none; margin: 0 }
.sample a { background: var(--lamplight); color: #3d2900 }
