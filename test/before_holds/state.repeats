BŒsÇ,†“ùÊÞÜÉÌuÃ­h.yQ’fìY¶LÓó»¹¸