.heading { display: flex; gap: 8px; align-items: center; min-height: 40px }
.heading input { flex: 0 1 22em; min-width: 0; font-weight: 600 }
.heading :global(button) { flex: none }
.best { flex: 1 0 auto; color: var(--lettuce); font-weight: 600; white-space: nowrap }

/* Its room is kept while it's empty, so that nothing moves under the pointer. */
.refusal { min-height: 1.4em; margin: 6px 0 0; color: #ffb59e; font-weight: 600; line-height: 1.4; text-align: center }

.supplies { display: flex; flex-wrap: wrap; gap: 6px; justify-content: center }

@media (max-width: 700px) {
  .refusal { min-height: 2.8em }
}
