.stepper {
  display: inline-flex;
  flex: none;
  align-items: center;
  height: 2.1rem;
  border: 1px solid #b9a782;
  border-radius: 8px;
  background: white;
}

button, input { min-height: 0; height: 100%; padding: 0; border: none; background: none; box-shadow: none }
button { width: 1.9rem; touch-action: manipulation }
button:hover:enabled { background: var(--paper) }
input { width: 1.5rem; font-size: 1rem; font-weight: 700; text-align: right }
.unit { min-width: 0.75rem; font-weight: 700 }
