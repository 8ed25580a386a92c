.prompt {
  display: flex;
  align-items: center;
  justify-content: space-between;
  gap: 12px;
  min-height: 44px;
  margin-bottom: 10px;
  padding: 4px 8px 4px 16px;
  border-radius: 0 0 14px 14px;
  background: var(--cream);
  color: var(--peat);
  font-weight: 600;
}

/* The hint is set tight, so that the yard doesn't move when it comes and goes. */
.prompt div:has(small) { line-height: 1.15 }
small { display: block; color: #5c4f3a; font-size: .85em; font-weight: 400 }

button, button:hover { flex: none; background: var(--peat); color: var(--cream) }

@media (max-width: 700px) {
  .prompt { min-height: 54px; margin-bottom: 6px; padding-left: 10px; font-size: .78rem; line-height: 1.2 }
}
