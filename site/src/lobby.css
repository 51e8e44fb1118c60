.invitation {
  display: flex;
  flex-wrap: wrap;
  align-items: center;
  justify-content: space-between;
  gap: 0.5rem;
  padding-top: 1rem;
  border-top: 1px solid var(--border);
}

.invitation strong { font: 600 1.5rem ui-monospace, monospace; letter-spacing: 0.06em }
