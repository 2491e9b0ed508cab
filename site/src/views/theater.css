.theater {
  position: relative;
  margin: 0;
  min-height: 18rem;
  overflow: hidden;
  border-radius: 18px;
  background: #35193f;
  box-shadow: 0 0 0 1px #ffffff14;
}

svg { position: absolute; inset: 0; width: 100%; height: calc(100% - 1.5rem); overflow: visible }
.floor { fill: #5b3328 }

.curtain {
  position: absolute;
  inset-block: 0 2.4rem;
  width: 13%;
  background: repeating-linear-gradient(90deg, #7d1533 0, #b32a4c 9px, #7d1533 18px);
  border-radius: 0 0 70% 0 / 0 0 75% 0;
  box-shadow: 4px 0 16px #0007;
}
.curtain.left { left: 0 }
.curtain.right { right: 0; scale: -1 1 }

.valance {
  position: absolute;
  inset: 0 0 auto;
  height: 34px;
  background: radial-gradient(50% 100% at 50% 0, #a32445 86%, #e6b450 88% 97%, #0000 100%) 0 0 / 20% 100%;
  filter: drop-shadow(0 4px 5px #0007);
}

.alert { position: absolute; inset: 0.5rem 0.5rem auto; margin: 0; padding: 0.4rem 0.7rem; font-size: 0.875rem }

figcaption {
  position: absolute;
  inset: auto 0 0;
  margin: 0;
  border-top: 3px solid #8a5233;
  background: #2a1526;
  color: var(--paper);
  font: italic 1.05rem / 2.3rem var(--font-heading);
  text-align: center;
}

.song { fill: var(--paper) }
.drift { animation: drift 1.6s linear infinite }

@keyframes drift {
  from { transform: scale(0.5); opacity: 0 }
  25% { opacity: 1 }
  to { transform: translate(76px, -110px) scale(1.2); opacity: 0 }
}

.confetti i { position: absolute; top: -1rem; width: 8px; height: 13px; border-radius: 2px; background: var(--part); animation: fall 2s ease-in both }

@keyframes fall { to { top: 100%; transform: rotate3d(1, 0.6, 0.8, 760deg) } }

@media (prefers-reduced-motion: reduce) {
  .song, .confetti { display: none }
}

@media (max-width: 48rem) {
  .alert { inset: auto 0 1.4rem; padding-block: 0.15rem; border-radius: 0; font-size: 0.75rem }
  .theater { min-height: 9rem }
  figcaption { font-size: 0.9rem; line-height: 1.4rem }
  .valance { height: 18px }
  .curtain { bottom: 1.4rem }
}

@media (max-height: 30rem) and (orientation: landscape) {
  .theater { min-height: 0; border-radius: 12px }

  /* The stage is cropped at its sides, so that the puppet's face is big enough to read. */
  svg { left: -20%; width: 140%; max-width: none; height: calc(100% - 2.6rem) }
  .curtain { bottom: 2.6rem }
  .valance { height: 14px }
  .alert { inset: auto 0 0; z-index: 1; padding: 0.2rem; border-radius: 0; font-size: 0.65rem; line-height: 1.15 }
  figcaption { min-height: 2.6rem; padding-inline: 0.2rem; align-content: center; font-size: 0.75rem; line-height: 1 }
}
