.badge { display: block; width: fit-content; max-width: 100%; height: auto; margin-block: 0.125rem; white-space: normal }
