A fire: 18769 bytes, check 56137cd058523d27
Its changes: 3439 bytes, check c3c35355dd5e31fa
An autosave: 248194 bytes, check 9808bb774b7a4921
A firebreak: 9864 bytes, check e6342c8b70f26b1b
A quiet map: 245904 bytes, check 052dd62c32aca1e1
