{
  "key": ["order_id"],
  "cutoff_column": "updated_at",
  "columns": [
    {"name": "order_id", "kind": "decimal"},
    {"name": "customer", "kind": "text", "trim": true, "fold_case": true},
    {"name": "total", "kind": "decimal", "places": 2, "warehouse_name": "total_usd"},
    {"name": "discount", "kind": "decimal"},
    {"name": "updated_at", "kind": "time"}
  ],
  "warehouse": {"separator": "|", "missing": ["NULL"], "ignore": ["loaded_at"]}
}
