def f(n):
    a, b = 0, 1
    for _ in range(n):
        a, b = b, a + b
    return a
print("결과:", f(6))
