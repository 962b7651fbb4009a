.coach {
  display: flex;
  align-items: center;
  gap: 0.5rem 1.5rem;
  min-height: 5.5rem;
  padding: 0.6rem 1rem 0.6rem 1.25rem;
  border-radius: 18px;
  background: var(--paper);
  box-shadow: var(--lift);
}

.advice { flex: 1; min-width: 0 }
.advice p { margin: 0; font-size: 1.05rem; line-height: 1.35 }
.tools { display: flex; gap: 0.25rem }
.controls { margin: 0; padding: 0; list-style: none; line-height: 1.4 }
.controls li { margin: 0 }
.hint-button { min-width: 5.75rem }
