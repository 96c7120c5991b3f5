.score {
  grid-area: score;
  position: relative;
  height: clamp(6rem, 18dvh, 11rem);
  border-top: 1px solid var(--line);
  background: #080a0f;
  color: var(--dim);
}

canvas { display: block; width: 100%; height: 100% }
p { position: absolute; inset: 52% 0 auto; margin: 0; font-size: 0.85rem; text-align: center }
.rule { position: absolute; inset-inline: 0; border-top: 1px solid #ffffff1a }

span {
  position: absolute;
  inset: -0.5rem auto auto 0;
  padding: 0 0.4rem 0 0.7rem;
  background: #080a0f;
  font-size: 0.7rem;
  line-height: 1rem;
}
