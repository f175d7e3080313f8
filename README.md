# Cash Drawer Closeout

A full-screen closing form for a cash register. SPEC.md says what it's to do.
