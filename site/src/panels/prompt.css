.prompt {
  display: flex;
  align-items: center;
  justify-content: space-between;
  gap: 12px;
  min-height: 44px;
  margin-bottom: 10px;
  padding: 4px 8px 4px 16px;
  border-radius: 0 0 14px 14px;
  background: var(--cream);
  color: var(--peat);
  font-weight: 600;
}

button, button:hover { flex: none; background: var(--peat); color: var(--cream) }

@media (max-width: 700px) {
  .prompt { min-height: 54px; margin-bottom: 6px; padding-left: 10px; font-size: .78rem; line-height: 1.2 }
}
