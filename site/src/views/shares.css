.shares { display: inline-flex; flex-wrap: wrap; gap: 0 0.75rem }
