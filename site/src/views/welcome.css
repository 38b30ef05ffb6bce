.welcome {
  display: grid;
  grid-template-columns: minmax(0, 56rem);
  place-content: safe center;
  gap: 28px;
  padding: 28px 20px;
  overflow: auto;
}

h2 { font-size: clamp(1.7rem, 5vw, 2.6rem); line-height: 1.15; letter-spacing: -0.025em; }
hgroup p { max-width: 42rem; margin-top: 10px; font-size: 1.05rem; }

figure { margin: 0; padding: 20px 28px 16px; border: 1px solid var(--border); border-radius: 14px; background: var(--background); }
figcaption { margin-top: 10px; color: var(--muted-foreground); font-size: 12.5px; }
