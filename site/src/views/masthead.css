.masthead { display: flex; flex-wrap: wrap; align-items: center; gap: 0 0.5rem; min-height: 4rem; padding: 0.5rem 0.25rem; color: var(--paper) }
/* The title takes what room is left, and wraps so that the buttons don't have to. */
h1 { flex: 1; color: inherit; font-size: clamp(1.1rem, 2.4vw, 1.9rem) }
button { color: inherit }
button:is(:hover, [aria-pressed="true"]) { background: #fff2 }

.progress { width: 27rem; font-size: 0.8rem }
.progress p { display: flex; justify-content: space-between; gap: 0.5rem }
.flags { display: flex; gap: 2px; margin-top: 0.2rem; border-top: 2px solid #fff5 }
i { flex: 1; height: 1.05rem; background: var(--flag, #fff3); clip-path: polygon(0 0, 100% 0, 50% 100%) }
i.current { background: var(--paper) }

@media (forced-colors: active) {
  .flags { forced-color-adjust: none; background: var(--ink); box-shadow: 0 0 0 2px var(--ink) }
}

@media (width < 56rem) or (height < 36rem) {
  .masthead { min-height: 3rem; padding: 0.3rem 0.75rem }
  .progress { width: 22rem }
}

@media (width < 40rem) {
  .progress { order: 1; width: 100% }
}
