.welcome { display: grid; grid-template-columns: repeat(auto-fit, minmax(min(100%, 24rem), 1fr)); min-height: 100dvh }
.pitch {
  position: relative; display: grid; align-content: center; gap: 1rem;
  padding: 2rem clamp(1.5rem, 6vw, 5rem) 16vh; background: #0a4f59; color: #fff;
}
.pitch h1 { margin: 0; font-size: clamp(1.75rem, 4vw, 3rem); line-height: 1.1 }
.pitch p { max-width: 28rem; font-size: 1.125rem }
.name { display: flex; align-items: center; gap: .5rem; font-weight: 600; color: #ffc857 }
.water { position: absolute; inset: auto 0 0; width: 100%; height: 14vh; fill: #ffffff1a }
.entry { display: grid; align-content: center; padding: 1.5rem }
