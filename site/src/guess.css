.guess { gap: 0.25rem; padding-block: 0.75rem 0.625rem }
.guess header { align-items: center }

.guess footer {
  display: flex;
  align-items: center;
  justify-content: space-between;
  gap: 0.5rem 0.75rem;
  margin-top: 0.25rem;
}

.guess footer :global(button) { flex: none }
#advice { margin: 0; color: var(--muted-foreground); font-size: 0.875rem }

@media (max-width: 30rem) {
  .guess footer { flex-direction: column; text-align: center }
}
