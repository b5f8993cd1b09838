# Short Run Parts Preorders

An HTTP service on Postgres that gathers conditional orders for reproduction pinball parts.
