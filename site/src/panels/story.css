.telling { flex: 1 1 0; min-height: 150px; overflow-y: auto; font-size: .84rem; line-height: 1.3; scrollbar-width: thin }
ol { padding: 0; list-style: none }

li {
  display: grid;
  grid-template-columns: 30px 1fr;
  align-items: center;
  gap: 10px;
  margin: 7px 0 0;
  animation: arrive .3s ease-out;
}

.stalled { color: var(--red) }
.triumph { color: var(--green); font-weight: 700 }
.aftermath { margin-top: 8px; padding-top: 8px; border-top: 1px dashed #6b5d48; color: var(--faded) }

@keyframes arrive { from { opacity: 0; translate: -10px 0 } }
