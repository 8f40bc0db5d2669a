// Turns a weather logger's fixed-width text into columns of integers, and reports the fields that
// were damaged.

pub module

part layout, readings, plain
