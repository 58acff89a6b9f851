// The bell of site/src/samples.tests, as the page saves it.
export const sample = {
  spare: [2, 1, 3, 2, 1, 2, 1, 3],
  responses: [
    { governor: 3, lead: 20, pulls: [0, 2, 0, 0, 0, 0, 1, 3] },
    { governor: 0, lead: 16, pulls: [0, 0, 0, 4, 3, 0, 0, 0] },
    { governor: 2, lead: 14, pulls: [0, 0, 0, 0, 1, 2, 0, 0] },
    { governor: 7, lead: 18, pulls: [3, 0, 0, 0, 0, 0, 2, 0] },
    { governor: 5, lead: 22, pulls: [0, 4, 1, 0, 0, 0, 0, 0] },
  ],
};

// The bell of site/src/secrets.tests. It has the sample's tones and its figures for ring 4.
export const impostor = {
  spare: [3, 2, 1, 1, 2, 1, 3, 2],
  responses: [
    { governor: 3, lead: 20, pulls: [4, 0, 12, 0, 0, 8, 0, 0] },
    { governor: 1, lead: 15, pulls: [0, 0, 9, 4, 0, 0, 0, 0] },
    { governor: 4, lead: 19, pulls: [0, 0, 0, 0, 0, 0, 3, 0] },
    { governor: 6, lead: 17, pulls: [0, 0, 0, 0, 0, 11, 0, 0] },
    { governor: 7, lead: 21, pulls: [3, 0, 0, 0, 0, 0, 0, 0] },
  ],
};

// What local storage holds for a tower of uncut sample bells, but for these fields, with this mold's
// bell on the lathe.
export function saveWith(onLathe, fields = {}) {
  const bells = ["wren", "robin", "curlew", "heron", "bittern"].map((mold) => ({
    mold,
    casting: sample,
    ...fields,
  }));
  return { bells: { bells }, mold: onLathe };
}

// The same save, under the key that older builds used.
export const underOlderKey = ({ bells, ...rest }) => ({ tower: bells, ...rest });

// Wren has had one cut from each ring, and reads +26 +20 +30 +39 +24.
export const tried = saveWith("wren", { depths: [1, 1, 1, 1, 1, 1, 1, 1] });
