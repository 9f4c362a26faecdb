"""Describes a Python source file for python.py. The source is only parsed, and never run."""
