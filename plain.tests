expect Field.all.all(field => max_added_bytes < field.pattern.size)
