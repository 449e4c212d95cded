# Where the Cats Settle

A café puzzle for the terminal. SPEC.md has the brief, and NOTES.md the rules that must always hold.
