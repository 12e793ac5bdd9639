# Wrong Answers With Reasons

Builds multiple-choice questions about what a Python program prints.
