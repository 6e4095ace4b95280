# Voyage accounts

An HTTP service on Postgres that regroups a ship's port calls into different voyages, and refiles the costs and cargo income that belong to them. SPEC.md is the brief, and NOTES.md has the rules.
