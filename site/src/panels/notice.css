/* It stays in sight when a small screen scrolls to the bog, whose scroll margin leaves it room. */
.notice {
  position: sticky;
  top: 0;
  z-index: 3;
  display: flex;
  align-items: center;
  justify-content: space-between;
  gap: 12px;
  margin-bottom: 10px;
}

button { flex: none }
