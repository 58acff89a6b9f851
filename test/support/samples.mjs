// The bell of site/src/samples.tests, as the page saves it.
export const sample = {
  spare: [2, 1, 3, 2, 1, 2, 1, 3],
  responses: [
    { governor: 3, lead: 20, pulls: [0, 2, 0, 0, 0, 0, 1, 3] },
    { governor: 0, lead: 16, pulls: [0, 0, 0, 4, 3, 0, 0, 0] },
    { governor: 2, lead: 14, pulls: [0, 0, 0, 0, 1, 2, 0, 0] },
    { governor: 7, lead: 18, pulls: [3, 0, 0, 0, 0, 0, 2, 0] },
    { governor: 5, lead: 22, pulls: [0, 4, 1, 0, 0, 0, 0, 0] },
  ],
};

// A tower of uncut sample bells, but for these fields, with this mold's bell on the lathe.
export function saveWith(onLathe, fields = {}) {
  const bells = ["wren", "robin", "curlew", "heron", "bittern"].map((mold) => ({
    mold,
    casting: sample,
    ...fields,
  }));
  return { tower: { bells }, mold: onLathe };
}
