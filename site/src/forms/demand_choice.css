.demands { display: grid; grid-template-columns: repeat(auto-fill, minmax(9.5rem, 1fr)); gap: 0.25rem }

label {
  display: flex;
  align-items: center;
  gap: 0.375rem;
  padding: 0.3rem 0.5rem;
  border: 1px solid var(--border);
  border-radius: 8px;
  font-size: 0.8125rem;
  font-weight: 400;
  cursor: pointer;
}

label:has(:checked) { border-color: var(--ring); background: var(--selected) }
label input { flex: none; margin: 0 }
