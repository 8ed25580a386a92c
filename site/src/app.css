/* The width is limited by the window's height, so that the bog and the yard show together. */
.page {
  max-width: max(1060px, (100dvh - 290px) * 1.74 + 380px);
  margin: 0 auto;
  padding: 0 16px 12px;
  background: none;
  color: var(--cream);
  outline: none;
}

@media (max-width: 1000px) {
  .page { padding-inline: 8px }
}
