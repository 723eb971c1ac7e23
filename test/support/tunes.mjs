// The addresses of tunes that several scripts play.

export const linkTo = tune => `/?tune=${tune}`

// Dinner rush has every piece and every accent.
const rush = "p3f1w2f1s3f1t2f1p3f1w2t1s3w1t2f1"

export const briskRush = linkTo(`${rush}.brisk.7`)
export const franticRush = linkTo(`${rush}.frantic.7`)
export const onePlate = linkTo(`p3${"--".repeat(15)}.brisk.7`)
