# files: legacy/policyc.py
