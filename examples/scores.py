scores = [3, 1, 4]
backup = scores
for i in range(3):
    backup.append(i + 2)
print(len(scores), sum(scores[1:5]))
