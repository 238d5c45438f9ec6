main {
  display: flex;
  flex-wrap: wrap;
  place-content: center;
  align-items: center;
  gap: 2rem 4rem;
  max-width: 64rem;
  min-height: 90dvh;
  margin-inline: auto;
  padding: 2rem 1.25rem;
}

.pitch { display: grid; flex: 1 1 22rem; gap: 1.25rem }
h1, p { margin: 0 }
h1 { font-size: clamp(2rem, 5vw, 3rem); line-height: 1.1 }
.lead { font-size: 1.2rem }
figure { --track-height: 2.25rem; display: grid; gap: .75rem; margin: .5rem 0 }
