# files: legacy/teacher_swaps.py
