# Three Rings of Reasoning

A logic tutor for the terminal. SPEC.md says what it's for.

    stet build      # writes tmp/main
    tmp/main
