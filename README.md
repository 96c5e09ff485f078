# Moderated List Bounce Keeper

An HTTP service on Postgres that holds a mailing list's posts for approval, and delivers them one recipient at a time. SPEC.md describes it.
