.flags { display: grid; gap: 0.375rem; margin: 0.25rem 0; padding: 0; list-style: none }
