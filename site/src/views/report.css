.nothing { justify-items: center; gap: 1rem; padding-block: 4rem; text-align: center }
