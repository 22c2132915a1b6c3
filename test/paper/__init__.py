"""What the scripts in test/ share, to sew a quilt on paper and check it. checks.py says what's checked."""
